expect Job.shed.next() == :lodge and Job.manor.next() == :orchard and Job.folly.next() is none

test "there are nine call-outs, whose pars never fall, and the last suspects everything" {
  expect call_outs.size == 9 and in_lane.size == 6
  for i in 1..9 { expect call_outs[i - 1].par <= call_outs[i].par }
  expect call_outs[8].suspect_list() == Fault.all and call_outs[8].par >= 16
}
