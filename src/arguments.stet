// The command line. The comments beside the fields are printed by --help.
import cli
import settings
import ./control
import ./orders { FieldPath, ServiceName, SizeLimit, WindowSeconds }
import ./privacy { DeclaredNames }
import ./records { Level }
import ./rules { Rule }

// Switches on detailed logging for one customer, and collects it in a case file.
pub type Command =
  | serve(Serve)                          // run the daemon
  | place(Place)                          // order detailed logs for a customer
  | list(Daemon)                          // list the open orders, and who is listening
  | cancel(order: Int, Daemon)            // end an order now
  | show(file: cli.File)                  // say which services a case file covers, and when
  | attach(service: ServiceName, Attach)  // pass on what's ordered from a log on standard input

pub Command is cli.Cli

pub data Daemon {
  dir: cli.File,  // the daemon's folder
}

pub Daemon is cli.Cli { dir as "-d --dir FOLDER" }

pub data Serve {
  dir: cli.File,                // the folder for the sockets and the case files
  private: DeclaredNames = [],  // mask this field in every case file
  support_group: GroupId?,      // let this group place orders and read case files
  service_group: GroupId?,      // let this group connect as services
}

pub Serve is cli.Cli {
  dir as "-d --dir FOLDER"
  private as "--private FIELD"
  support_group as "--support-group GID"
  service_group as "--service-group GID"
}

pub data Attach {
  dir: cli.File,                // the daemon's folder
  private: DeclaredNames = [],  // mask this field of the service's records
}

pub Attach is cli.Cli {
  dir as "-d --dir FOLDER"
  private as "--private FIELD"
}

pub type GroupId = Int where 0 <= it < 0xffff_ffff

pub data Place {
  dir: cli.File,                     // the daemon's folder
  customer: Text,                    // whose records to collect
  duration: Lifetime,                // how long the order lasts, as in 30m
  max_size: ByteCount,               // the case file's limit, as in 10M
  level: Level = :debug,             // the most detailed level to collect
  conditions: Conditions = [],       // only records where this field has this value
  services: List<ServiceName> = [],  // only this service, and not all of them
  private: DeclaredNames = [],       // mask this field too
  failed_requests: FieldPath?,       // only the requests that fail, told apart by this field
  window: Window?,                   // how far from its error a request is kept, by default 30s
  stop_after_error: Bool,            // end the order at the first error that matches it
  reason: Text?,                     // a note for the case file, such as a ticket's number
}
  where has_no_repeats(conditions), "--where names a field twice",
    window is none or failed_requests is not none, "--window needs --failed-requests"

pub Place is cli.Cli {
  dir as "-d --dir FOLDER"
  customer as "--customer ID"
  duration as "--for DURATION"
  max_size as "--max-size SIZE"
  level as "--level"
  conditions as "--where FIELD=VALUE"
  services as "--service NAME"
  private as "--private FIELD"
  failed_requests as "--failed-requests FIELD"
  window as "--window DURATION"
}

pub type Lifetime = Duration
  where 1s <= it <= 720h and it.micros() % 1_000_000 == 0, "must be whole seconds, from 1s to 720h"

pub type Window = Duration
  where 1s <= it <= 10m and it.micros() % 1_000_000 == 0, "must be whole seconds, from 1s to 10m"

pub type Condition = Text where it.find('=') is some(at) and at > 0, "must be FIELD=VALUE"

pub type Conditions = List<Condition>
  where it.size <= control.max_conditions, "can be given at most 32 times"

fn condition_map(conditions: [Condition]) -> Map<Text, Text> {
  Map.of(conditions, condition => {
    (path, some(value)) = condition.cut('=') else panic("a condition has an equals sign")
    (copy path, copy value)
  })
}

fn has_no_repeats(conditions: [Condition]) -> Bool {
  condition_map(conditions).size == conditions.size
}

pub data ByteCount { bytes: SizeLimit }

pub ByteCount is Shown {
  fn text(self) -> Text { "{@bytes}" }
}

pub ByteCount is FromText {
  misfit = "must be a size from 4K to 1G"

  fn read(text: Str) -> ByteCount? {
    ByteCount { bytes: try SizeLimit.of(try settings.SizeBase.binary.parse_size(text)) }
  }
}

pub fn Place.wish(self) -> control.Place {
  control.Place {
    rule: Rule { customer: @customer, level: @level, conditions: condition_map(@conditions) },
    seconds: @duration.seconds(),
    max_bytes: @max_size.bytes,
    stop_after_error: @stop_after_error,
    services: @services,
    private: @private,
    reason: @reason else "",
    failed_requests: @failed_requests,
    window_seconds: @window.map(window => WindowSeconds(window.seconds())),
  }
}
