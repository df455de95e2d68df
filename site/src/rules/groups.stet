// The groups of like users, and ways to pick several of them.
import json { Json }

pub table Device | label: Str {
  desktop        | "Desktop"
  phone          | "Phone"
}

pub table Region | label: Str {
  americas       | "Americas"
  europe         | "Europe"
  asia           | "Asia"
}

pub table Connection | label: Str {
  fast               | "Fast"
  slow               | "Slow"
}

pub table Group         | device: Device | region: Region | connection: Connection {
  desktop_americas_fast | :desktop       | :americas      | :fast
  desktop_europe_fast   | :desktop       | :europe        | :fast
  desktop_asia_fast     | :desktop       | :asia          | :fast
  phone_americas_fast   | :phone         | :americas      | :fast
  phone_europe_fast     | :phone         | :europe        | :fast
  phone_asia_fast       | :phone         | :asia          | :fast
  desktop_americas_slow | :desktop       | :americas      | :slow
  desktop_europe_slow   | :desktop       | :europe        | :slow
  desktop_asia_slow     | :desktop       | :asia          | :slow
  phone_americas_slow   | :phone         | :americas      | :slow
  phone_europe_slow     | :phone         | :europe        | :slow
  phone_asia_slow       | :phone         | :asia          | :slow
}

pub const group_count = Group.all.size

pub fn Group.label(self) -> Text { "{@device.label} · {@region.label} · {@connection.label}" }

// The groups that have some traits in common. A trait that's none matches any group.
pub data Segment { device: Device? = none, region: Region? = none, connection: Connection? = none }

Segment is Json

pub fn Segment.has(self, group: Group) -> Bool {
  (@device is none or @device == group.device)
    and (@region is none or @region == group.region)
    and (@connection is none or @connection == group.connection)
}

pub fn Segment.groups(self) -> List<Group> { Group.all.filter(group => @has(group)) }
