// Who is calling, and which rows they may reach. A statement takes each table from a gate in this
// module, and the library adds the owner's condition, so a handler can't forget it.
//
// A gate's name says who may do what:
// - `writable_` gates are methods of the caller who may write, as in `admin.writable_pipes()`.
// - `readable_` gates only read. One that takes a user shows a contractor only their own rows, and
//   one that takes nothing is for anyone who's signed in.
// - `city_readable_` gates only read too, and are for reviewers and admins.
//
// A run, a payment or any other row under a survey is for whoever may read that survey. So its
// `readable_` gate takes the surveys as *parents*, which come from a gate of their own.
part access/sign_in, access/callers, access/city_tables, access/survey_tables

import error
import json { Json }
import keys
import sql { Row }
import server/auth
import server/db { Tx }
import server/http { MaybeStaff, SignedIn, Staff }
import server/row_ids { Id }
import server/tables
import server/verbs
import ./axis { Length, Millimetres, Stretch }
import ./defects { Score }
import ./pay { CentsPerMetre }
