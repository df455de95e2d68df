// The engineer's say in who gets the canary.
import ./groups { Group }

// A group that's held back gets only the old version, even after shipping. A balanced canary goes
// to as many users of each other group, whatever the skew.
pub data Steering { held: List<Group> = [], is_balanced: Bool = false }
