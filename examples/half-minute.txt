# The news is half a minute after launch, and not everything fits before it.
weather   4s   protected
music     3m   shorten-to 2s
trailer   40s  optional 1
ident     2s   optional 2
news      3s   at +30s window 1s
