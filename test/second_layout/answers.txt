order x 1 2027-01-09T01:41:04.819Z start T-00:10:00 666b17ef6bac607e1818a44379d1f5ab6ca83d92c8a36531c8979e38723160bc
ok x time=2027-01-09T01:41:04.822Z
order x 2 2027-01-09T01:41:04.824Z milestone top T-00:10:00 389319a375f62667a59e440c14f411f9a695b1e7864cca305c65f8b73095ba12
ok x time=2027-01-09T01:41:04.825Z
order x 3 2027-01-09T01:41:04.827Z plan T-00:09:59 00:00:01 f9056bac13cc75eb01e637c5b01f1c187f76c6a1c78869088f79d1bd3a9385f1
ok x time=2027-01-09T01:41:04.828Z
order x 4 2027-01-09T01:41:04.830Z plan T-00:04:00 00:02:00 ea446e81dca6522eef8fdccec9fe8d42dc3003aee7c88ac88440940f933fa38c
ok x time=2027-01-09T01:41:04.831Z
order x 5 2027-01-09T01:41:04.833Z plan T-00:02:00 00:01:00 ee469ce37c8cd03ac9b5ce8f60aa766fd9eee86a43338d362c2f7d35d2840cb2
ok x time=2027-01-09T01:41:04.834Z
order x 6 2027-01-09T01:41:04.836Z windows 2027-01-09T01:55:04Z/2027-01-09T02:06:04Z 32a016505d213968142202b4eb88d98b4e9fbebbe88ee4fe08b817212bf48c00
ok x time=2027-01-09T01:41:04.838Z
at x 2027-01-09T01:41:05.142Z
ok x time=2027-01-09T01:41:05.142Z count=T-00:10:00.000 state=holding next=none liftoff=2027-01-09T01:54:06.142Z in_window=no can_meet=yes window=2027-01-09T01:55:04.000Z/2027-01-09T02:06:04.000Z hold_min=00:00:57.858 hold_max=00:11:57.858 hold_last=00:11:57.858
order x 7 2027-01-09T01:41:05.148Z resume c325f947ba83d8d9588565deaa905280226647ba239b63504a8a00131ae4b6f9
ok x time=2027-01-09T01:41:05.151Z
at x 2027-01-09T01:41:05.459Z
ok x time=2027-01-09T01:41:05.459Z count=T-00:09:59.692 state=running next=hold@2027-01-09T01:41:06.151Z liftoff=2027-01-09T01:54:06.151Z in_window=no can_meet=yes window=2027-01-09T01:55:04.000Z/2027-01-09T02:06:04.000Z hold_min=00:00:57.849 hold_max=00:11:57.849 hold_last=00:11:57.849
at x 2027-01-09T01:41:06.462Z
ok x time=2027-01-09T01:41:06.462Z count=T-00:09:59.000 state=holding next=resume@2027-01-09T01:41:07.151Z liftoff=2027-01-09T01:54:06.151Z in_window=no can_meet=yes window=2027-01-09T01:55:04.000Z/2027-01-09T02:06:04.000Z hold_min=00:00:58.538 hold_max=00:11:58.538 hold_last=00:11:58.538
order x 8 2027-01-09T01:41:06.476Z cancel T-00:02:00 b471e74de128923bd4ea144e48e639d8cb21486e2532d5d6e66bdfd99fdaf65a
ok x time=2027-01-09T01:41:06.480Z
at x 2027-01-09T01:41:07.484Z
ok x time=2027-01-09T01:41:07.484Z count=T-00:09:58.667 state=running next=hold@2027-01-09T01:47:06.151Z liftoff=2027-01-09T01:53:06.151Z in_window=no can_meet=yes window=2027-01-09T01:55:04.000Z/2027-01-09T02:06:04.000Z hold_min=00:01:57.849 hold_max=00:12:57.849 hold_last=00:12:57.849
order x 9 2027-01-09T01:41:07.484Z plan T-00:09:59 00:00:02 059ed6e4cc58a31c96a237c6996fc0511d184e4e5749ef30c427f6d949e73d9f
error x already_passed
order x 10 2027-01-09T01:41:07.489Z hold 1ccf665efb3cd158df54bc5c5f197731db0ea1f2499e88913e8aa9bc3898a5ec
ok x time=2027-01-09T01:41:07.491Z
at x 2027-01-09T01:41:07.794Z
ok x time=2027-01-09T01:41:07.794Z count=T-00:09:58.660 state=holding next=none liftoff=2027-01-09T01:53:06.454Z in_window=no can_meet=yes window=2027-01-09T01:55:04.000Z/2027-01-09T02:06:04.000Z hold_min=00:01:57.546 hold_max=00:12:57.546 hold_last=00:12:57.546
order x 11 2027-01-09T01:41:07.795Z resume 2027-01-09T01:42:07Z 4ee45033cf9f014887d5cae63c4c6d8e601eb5c27197a989ebef1782b6e522e5
ok x time=2027-01-09T01:41:07.796Z
at x 2027-01-09T01:41:08.101Z
ok x time=2027-01-09T01:41:08.101Z count=T-00:09:58.660 state=holding next=resume@2027-01-09T01:42:07.000Z liftoff=2027-01-09T01:54:05.660Z in_window=no can_meet=yes window=2027-01-09T01:55:04.000Z/2027-01-09T02:06:04.000Z hold_min=00:01:57.239 hold_max=00:12:57.239 hold_last=00:12:57.239
order x 12 2027-01-09T01:41:08.102Z recycle top f200f5257743c9dbd5e9d5d92938f4cc2d2da088f02473d56a5444e3438a3dc2
ok x time=2027-01-09T01:41:08.103Z
at x 2027-01-09T01:41:08.405Z
ok x time=2027-01-09T01:41:08.405Z count=T-00:10:00.000 state=holding next=none liftoff=2027-01-09T01:53:09.405Z in_window=no can_meet=yes window=2027-01-09T01:55:04.000Z/2027-01-09T02:06:04.000Z hold_min=00:01:54.595 hold_max=00:12:54.595 hold_last=00:12:54.595
