import ./timecue

port Stage {
  set(state: Str)
}

test "an action is stored until it's recalled, and a second one for its cue and scope is refused" {
  timecue.session(() => {
    var show = Show.new()
    lights = show.add_scope(() => Stage.set("dark"))
    dawn = show.add_cue(10s)
    show.attach(dawn, lights, () => Stage.set("amber"))
    expect show.attach(dawn, lights, () => Stage.set("green")) fails AlreadyAttached {}
    expect Stage.set never called

    var moves = Moves.new()
    show.run(Recall { scope: lights, cue: dawn }, edit moves)
    show.run(Recall { scope: lights, cue: none }, edit moves)
  })

  expect Stage.set.calls.map(call => call.args.state) == ["amber", "dark"]
}
