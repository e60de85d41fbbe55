stet 55 sha384:26ddffcae810c9e652173bd82c143449b901fbec22662ef3d37be99e9c436ea6b13803723d2f2c6d0cbd96cded67af8a

// All that this program may access.
limits src/main.stet
  may edit $--store, appetite-runs
  may read /proc/*/fdinfo, /proc/*/io, /proc/*/task, /proc/*/task/*/children, /proc/*/task/*/fd, /proc/*/task/*/status
  may run anything
  only src/recorder, src/orphans, src/stopping, src/leftovers may use programs except Exec.standard_stream
  only src/notices may use Exec.standard_stream

  // The recorder alone starts a program, and no other module reaches one through its helpers.
  only src/recorder may use Exec.spawn
  only src/recorder may use src/stopping.stet, src/notices.Notice.begin
  only src/recorder, src/stopping may use src/chores.stet
  only src/stopping may use src/leftovers.stet
  only src/recorder, src/chores, src/stopping, src/leftovers may use src/orphans.stet
