// What a layout costs on the requests that were recorded for its file.
import ./layout { Span }

// With the limits on a file's size, its segments and the charge, this keeps every cost in an Int.
pub const max_requests = 100_000_000

pub type RequestCount = Int where 1 <= it <= max_requests

// A range that people asked for, and how many times they did.
pub data Demand { span: Span, count: RequestCount }
