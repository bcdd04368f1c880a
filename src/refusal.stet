// Why a request was refused. A refused request changes nothing.
pub type Refusal = unknown_command | bad_arguments | exists | over_quota
