// Who is calling, and which rows they may reach. A statement takes each table from a gate in this
// module, and the library adds the owner's condition, so a handler can't forget it.
part access/sign_in, access/callers, access/city_tables, access/survey_tables

import error
import json { Json }
import keys
import sql { Row }
import server/auth
import server/db { Tx }
import server/http { MaybeStaff, SignedIn, Staff }
import server/row_ids { Id }
import server/tables
import server/verbs
import ./axis { Length, Millimetres, Stretch }
import ./defects { Score }
import ./pay { CentsPerMetre }
