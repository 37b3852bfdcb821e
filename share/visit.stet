// The limits of a visit, which is several treatments for one client on one day.

pub const max_parts = 3

// The minutes between two parts, in which the client has a chair but no stylist.
pub type Pause = Int where 0 <= it <= 15 and it % 5 == 0

pub const pauses: List<Pause> = [0, 5, 10, 15]

// Something for each part of a visit, in order. An ordinary appointment has just one.
pub type Parts<T> = List<T> where 1 <= it.size <= max_parts
