// Work that's booked ahead, and when it will leave each building dry.
import ./names { Name }
import ./times { Period }

pub data Booking { crew: Name, pipes: Set<Text>, period: Period }
