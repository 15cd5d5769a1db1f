// A scene runs the real main on a simulated network, disk and clock. This file starts the server
// for those in scenes/, which has a file for each topic.
import tasks
import server/scenarios {
  checkpoint, main_host, power_loss, send_sigterm, set_disk_fault, start, wait,
}
import ./cabinet { Game, send, venues_file }

with scenarios

pub fn with_server(scene: fn()) { with_server_for([1, 2], scene) }

pub fn with_server_for(venues: [u32], scene: fn()) {
  scenarios.run(
    main,
    settings: ["--listen", "127.0.0.1:8090", "--venues", "venues.txt"],
    files: [("venues.txt", venues_file(venues))],
    scene,
  )
}

// A request takes 100 ms of a scene's time, in which a venue's allowance would grow.
pub fn with_clock_stopped(scene: fn()) {
  with_server(() => {
    main_host().set_clock_speed(0)
    scene()
  })
}

pub fn run_clock_for(time: Duration) {
  main_host().set_clock_speed(100)
  wait(time)
  main_host().set_clock_speed(0)
}

pub fn cut_power_and_restart() {
  power_loss()
  start([])
}

// ## Starting and stopping

test "a shutdown answers a play that's being saved" {
  with_server(() => {
    since = checkpoint()
    set_disk_fault(:slow(1s))
    (reply, _) = tasks.all(
      () => send(Game { number: 1 }),
      () => {
        wait(100ms)
        send_sigterm()
      },
    )
    expect reply.status == :entered and since.exit_codes() == [0]
  })
}
