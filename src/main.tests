// The tests of the whole server are in scenes/, a file for each subject. They start it through this
// function, since no other file can name `main`.
import server/scenarios

pub fn with_server(scene: fn()) {
  scenarios.run(
    main,
    settings: ["OPERATOR_NAME=operator", "OPERATOR_PASSWORD=operator password"],
    scene,
  )
}
