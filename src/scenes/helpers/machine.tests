// The scenes run the real main on a simulated machine. These start and stop the daemon there.
import server/scenarios { HostProcess, becomes_true, main_host, start_command }
import /src/main

pub fn with_daemon(scene: fn(HostProcess)) {
  scenarios.run(main.main, autostart: false, () => scene(start_daemon()))
}

pub fn start_daemon(private: Str = "card") -> HostProcess {
  process = start_command("serve -d run --private {private}")
  expect becomes_true(5s, () => process.stderr().contains("ready"))
  process
}

pub fn stop(daemon: HostProcess) {
  daemon.signal(:term)
  expect daemon.wait_for_exit(1s) == 0
}

// Kills the daemon, and starts another.
pub fn restart(daemon: HostProcess) -> HostProcess {
  daemon.signal(:kill)
  start_daemon()
}

pub fn date() -> Moment { main_host().run_function(() => Clock.now()) }
