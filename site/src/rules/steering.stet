// The engineer's say in who gets the canary.
import ./groups { Group }

// A group that's held back gets only the old version, even after shipping.
pub data Steering { held: List<Group> = [] }
