# A bad night: a third of the messages are lost, and machines keep failing. Try other seeds.
studios news music sport talk
length 2m
seed 3

at 0s loss 33%
at 0s repeat 20%
at 0s delay 1ms 250ms
at 10s ready music
at 20s ready sport
at 30s crash music
at 40s crash transmitter
at 43s restart transmitter
at 50s cut sport transmitter
at 60s restart music
at 80s partition music news
at 100s heal
