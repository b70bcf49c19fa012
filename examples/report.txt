Matched welds: 8 (the old run has 9, the new run 10)
Defects that have grown: 1

Paired defects: 2
old_id  old_distance  old_clock  old_depth  new_id  new_distance  new_clock  new_depth  depth_change
A1             4.200      11:50      18.00  B1             6.260      12:10      31.00         13.00
A2            30.050       6:00      25.00  B2            32.330       6:10      25.00          0.00

New defects: 2
run  id  distance  clock  depth  reason
new  B3    53.510   5:30   8.00  replaced_pipe
new  B4    88.000   7:45  14.00  no_counterpart

Unmatched defects: 2
run  id  distance  clock  depth  reason
old  A3    51.000   5:30  62.00  replaced_pipe
old  A4    75.400   3:15  10.00  no_counterpart

Replaced stretches: 1
old_start  old_end  new_start  new_end
   45.700   57.600     48.160   60.180
