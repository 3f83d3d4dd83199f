// The proof that joins the parts. Nothing here is built into a program.

part proofs/counters, proofs/snapshot

import ./board { Board, Position }
import ./group { Arrival, Group, Report, Round, Tally }
import ./hub { Hub, Verdict, arrive_below_root }
import ./layout { Place, Width, root }
import ./roster { MemberId }
import ./tree { Tree }
