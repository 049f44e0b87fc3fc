// A studio hands its show over to the successor that it names, and to nobody else.
import server/scenarios
import ../main { expect_output }

test "the transmitter's restart lets in a successor that won before its handover was called off"
    with scenarios {
  input = """
    studios news music
    length 20s
    at 0s ready news
    at 5s ready music
    at 10s handover news music
    at 10.1s cut music transmitter
    at 10.3s ready news
    at 10.6s heal
    at 10.82s crash transmitter
    at 10.825s restart transmitter
    expect 1s..20s off music
    """

  stdout = """
     0.000s  > ready news
     0.122s    news stands for term 1
     0.128s    fallback votes for news in term 1
     0.139s    music votes for news in term 1
     0.141s    news wins term 1
     0.149s  ON AIR: news (term 1)
     5.000s  > ready music
    10.000s  > handover news music
    10.100s  > cut music transmitter
    10.139s    music stands for term 2
    10.144s    news votes for music in term 2
    10.151s    music wins term 2
    10.153s    fallback votes for music in term 2
    10.300s  > ready news
    10.600s  > heal
    10.634s    transmitter rejects music: term 2 would cut into a show
    10.820s  > crash transmitter
    10.820s  DEAD AIR since 10.820s
    10.825s  > restart transmitter
    10.831s  ON AIR: music (term 2)
    10.911s    transmitter rejects news: term 1 is older than 2
    10.922s    news stops feeding in term 1

    Who was on air
     0.000s  to   0.149s  dead air
     0.149s  to  10.820s  news (term 1)
    10.820s  to  10.831s  dead air
    10.831s  to  20.000s  music (term 2)

    Messages: 1624 sent, 10 lost, 0 repeated (seed 1)

    line 11: expect 1s..20s off music: FAILED at 10.831s

    """

  expect_output(input, stdout, exit_code: 4)
}
