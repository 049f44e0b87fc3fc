# Two studios that can't hear each other stand in the same term, so the fallback player decides.
# It crashes just after voting for news, and is back by the time that music's request arrives.
studios news music
length 10s

at 0s delay 400ms 400ms
at 0s cut news music
at 0s cut music news
at 0s ready news
at 0s ready music
at 2.2s crash fallback
at 2.3s restart fallback
