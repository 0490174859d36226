# Election Night Live Shots

An HTTP service that books reporters' live appearances for many stations. SPEC.md describes it.
