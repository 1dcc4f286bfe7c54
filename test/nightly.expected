saved 6314060 bytes, with the checksum 923759328
read Tally { total: 1218986048, delivered: 1109309794, delayed: 15666732, last_bounce: 15556120 }
unpacked Tally { total: 121793408, delivered: 110855332, delayed: 1553171, last_bounce: 1552965 }
saved 3782228 bytes, with the checksum 4245920635
read Tally { total: 497495296, delivered: 394640365, delayed: 4477561, last_bounce: 4480284 }
unpacked Tally { total: 49937152, delivered: 39592848, delayed: 442569, last_bounce: 454465 }
