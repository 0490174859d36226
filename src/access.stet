// Who is calling. The desk's tokens come from a setting.
import server/auth
import server/config
import server/http

pub const desk_role = 1

pub type Desk = http.Staff<Text>

pub fn sign_in(desk_tokens: config.Tokens, request: http.SignInRequest) -> auth.SignIn<Text> {
  proof = auth.verify_token(request.bearer(), desk_tokens)
  auth.by_proof_lookup(proof, editor => :found("desk:{editor.subject}", desk_role))
}
