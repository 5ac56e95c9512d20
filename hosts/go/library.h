#include "lib/placement.h"

// The header also defines these types as macros, which cgo takes for a second definition.
#undef placement_Bytes
#undef placement_Str
#undef placement_Text
#undef placement_MoveList
#undef placement_TextSlice
#undef placement_CatchUpList
#undef placement_IntList
