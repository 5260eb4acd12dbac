// The protocol of services.sock, which has one message on each line, both ways.
import json { Json }
import ./control { Refused }
import ./desk { Instructions }
import ./orders { ServiceName }
import ./privacy { DeclaredNames }

pub const max_line_bytes = 1 << 20

// Either side hangs up after this long without a line. A service then switches its detail off.
pub const max_silence = 15s

pub type FromService = hello(Hello) | applied(Applied) | record(Logged) | skipped(Skipped) | pong

pub FromService is Json { tag = :member("type") }

pub fn line_of(message: FromService) -> Text { json.encode(message) + "\n" }

pub data Hello { service: ServiceName, private: DeclaredNames = [] }
pub data Applied { revision: Int }
pub data Logged { record: json.RawJson }
pub data Skipped { lines: LineCount }

pub type LineCount = Int where 1 <= it <= 1_000_000

pub type ToService = instructions(Instructions) | ping | refused(Refused)

pub ToService is Json { tag = :member("type") }
