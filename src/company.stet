// A company that has phone numbers.
import ./party { Name }

pub data Company { name: Name }
