// All that one frame of the picture shows.
import ../rules/pond { Pond }
import ../rules/stones { Side, Throw }

pub data Scene { pond: Pond, thrower: Side? = none, aim: Throw? = none }
