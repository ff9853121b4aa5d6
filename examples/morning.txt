Outside any bag: ok
  No notes credited
  remark  lines 1-12  the first reply shows earlier events

Bag Till 1 (line 14): ok
  US 5.00   x 1   US 5.00
  US 20.00  x 2  US 40.00
  Total     x 3  US 45.00
  1 returned, 0 rejected
  remark  line 27  a frame was skipped: its checksum is wrong

Bag Till 2 (line 31): CHECK
  US 5.00   x 2  US 10.00
  US 10.00  x 1  US 10.00
  US 20.00  x 2  US 40.00
  Total     x 5  US 60.00
  jam        line 34      a note jammed in the transport
  uncertain  lines 36-39  3 events missing, value unknown
  uncertain  lines 39-42  the device restarted, which erases any events not yet polled

Whole log: CHECK
  US 5.00   x 3   US 15.00
  US 10.00  x 1   US 10.00
  US 20.00  x 4   US 80.00
  Total     x 8  US 105.00
