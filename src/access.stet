// Who is calling. The desk's tokens come from a setting, and the desk gives each station a key.
import codec
import error
import server/auth
import server/config
import server/http
import server/verbs
import ./state { database }

pub const desk_role = 1
const station_role = 0
const station_prefix = "station:"

pub type Desk = http.Staff<Text>

// A station's producer. The desk isn't one, so it can't ask or consent for a station.
pub check Producer { pub readonly caller: http.SignedIn<Text>, pub readonly station: Text }

pub Producer is verbs.Caller<Text> {
  checks = ["station"]

  fn admit(take by: http.SignedIn<Text>, _given: (), edit _tx: verbs.NoDatabase) -> Producer {
    station: Text = station_of(by.id) else fail error.forbidden("Only a station can do this.")
    Producer { caller: by, station }
  }
}

// Returns none if the caller isn't a station.
pub fn station_of(caller_id: Str) -> Str? { caller_id.strip_prefix(station_prefix) }

pub fn sign_in(desk_tokens: config.Tokens, request: http.SignInRequest) -> auth.SignIn<Text> {
  if auth.verify_token(request.bearer(), desk_tokens) is some(proof) {
    return auth.by_proof_lookup(proof, editor => :found("desk:{editor.subject}", desk_role))
  }

  auth.by_hash(request.bearer(), hash => {
    (name, _) =
      database.state().stations.find(it => it.key_hash, codec.hex(hash)) else return :unknown
    :found("{station_prefix}{name}", station_role)
  })
}
