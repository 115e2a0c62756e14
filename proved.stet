// Has `stet prove` prove the package's modules together, with the laws in proofs/laws.stet. Stet
// looks for a file of this name, and it only stands for the modules in its own folder and below.

part proofs/laws

import ./agenda { Agenda, Job }
import ./blocks { BlockSize }
import ./checking
import ./folding { do_fold_job, is_part_of, is_row_of, join_row, makes, reduce_batch }
import ./limit_counter { Done, LimitCounter }
import ./limit_loop
import ./limit_results { Limit, LimitResults }
import ./listing { do_job, list_batch, lists }
import ./parts { Part, are_in_order }
import ./plan { Plan, start_of }
import ./proofs/grouping { grouped, plain_fold, subtrees_change_nothing }
import ./proofs/limit_hits { Hit, are_hits, is_reached, rank }
import ./proofs/sequential { all_pass, is_first_failure }
import ./results { Pieces, Results, flat, flat_joins }
import ./rows { Rows }
import ./schedule { Batch, BatchSize, Pace, Schedule, Stop, ThreadCount }
import ./ticks { max_ticks }
import ./tree { Tree }
