at x 2027-01-09T01:07:35.012Z
ok x time=2027-01-09T01:07:35.012Z count=T-00:10:00.000 state=holding next=none liftoff=2027-01-09T01:17:35.012Z in_window=no can_meet=no window=none hold_min=none hold_max=none hold_last=none
at x 2027-01-09T01:07:35.331Z
ok x time=2027-01-09T01:07:35.331Z count=T-00:09:59.697 state=running next=hold@2027-01-09T01:07:36.028Z liftoff=2027-01-09T01:17:36.028Z in_window=no can_meet=yes window=2027-01-09T01:18:00.000Z/2027-01-09T01:28:00.000Z hold_min=00:00:23.972 hold_max=00:10:23.972 hold_last=3816:10:23.972
at x 2027-01-09T01:07:36.632Z
ok x time=2027-01-09T01:07:36.632Z count=T-00:09:59.000 state=holding next=resume@2027-01-09T01:07:37.028Z liftoff=2027-01-09T01:17:36.028Z in_window=no can_meet=yes window=2027-01-09T01:18:00.000Z/2027-01-09T01:28:00.000Z hold_min=00:00:24.368 hold_max=00:10:24.368 hold_last=3816:10:24.368
order x 6 2027-01-09T01:07:37.634Z hold 233ab7957d604b5369adadd9b8f131f9f7ecbbab25372c61e3703af77cd08bd4
ok x time=2027-01-09T01:07:37.636Z
at x 2027-01-09T01:07:37.940Z
ok x time=2027-01-09T01:07:37.940Z count=T-00:09:58.392 state=holding next=none liftoff=2027-01-09T01:17:36.332Z in_window=no can_meet=yes window=2027-01-09T01:18:00.000Z/2027-01-09T01:28:00.000Z hold_min=00:00:23.668 hold_max=00:10:23.668 hold_last=3816:10:23.668
order x 7 2027-01-09T01:07:37.941Z recycle nowhere 62bc57bb46c6edcf1ab4f2994064e768068b8b68e387be926fbee92fa580db15
error x no_such_milestone
order x 8 2027-01-09T01:07:37.947Z recycle top 322d3f07c129efad7b32313fae593918cef85dfbaf67bab3f45583b4c9c78269
ok x time=2027-01-09T01:07:37.949Z
at x 2027-01-09T01:07:38.251Z
ok x time=2027-01-09T01:07:38.251Z count=T-00:10:00.000 state=holding next=none liftoff=2027-01-09T01:17:39.251Z in_window=no can_meet=yes window=2027-01-09T01:18:00.000Z/2027-01-09T01:28:00.000Z hold_min=00:00:20.749 hold_max=00:10:20.749 hold_last=3816:10:20.749
