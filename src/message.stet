// What a publisher sends.
import ./subject { Name, Subject }

pub const max_body_size = 1 << 20

// With a line break, a body could pass for another line from the server.
pub type Body = Text where it.size <= max_body_size and not it.has('\r') and not it.has('\n')

pub data Message { subject: Subject, key: Name?, body: Body }
