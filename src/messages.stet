// The protocol of services.sock, which has one message on each line, both ways.
import json { Json }
import ./desk { Instructions }
import ./orders { ServiceName }
import ./privacy { FieldNames }
import ./requests { Refused }

pub const max_line_bytes = 1 << 20

// Either side hangs up after this long without a line. A service then switches its detail off.
pub const max_silence = 15s

pub type FromService = hello(Hello) | applied(Applied) | record(Logged) | pong

pub FromService is Json { tag = :member("type") }

pub data Hello { service: ServiceName, private: FieldNames = [] }
pub data Applied { revision: Int }
pub data Logged { record: json.RawJson }

pub type ToService = instructions(Instructions) | ping | refused(Refused)

pub ToService is Json { tag = :member("type") }
