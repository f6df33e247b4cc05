// Runs the real main on a simulated network and clock, for the tests of the protocol and commands.
import server/scenarios
import ./main

// Plays the scene while a relay serves that script on port 8090.
pub fn with_relay(script: Str, scene: fn()) {
  scenarios.run(
    main.main,
    settings: ["serve", "--listen", "127.0.0.1:8090", "--script", "ring.txt"],
    files: [("ring.txt", script.bytes)],
    scene,
  )
}
