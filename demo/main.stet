// Reads a thermistor's calibration curve, and then plays a camera move.
import keyframes { Keyframe, Marks, Table }
import vectors { vec3 }
import ./camera { Camera }

fn show_calibration() {
  // Both ends refuse unless we say otherwise, since nobody has measured what's beyond them.
  celsius = Table<Int, F64>.of([
    Keyframe { position: 680, value: 100.0 },
    Keyframe { position: 3_600, value: 50.0 },
    Keyframe { position: 10_000, value: 25.0 },
    Keyframe { position: 32_650, value: 0.0 },
  ])

  for ohms in [3_600, 6_000, 40_000] {
    degrees = celsius.at(ohms, :cubic) catch e {
      Console.print("{ohms} ohms: {e}")
      continue
    }

    Console.print("{ohms} ohms: {degrees.to_fixed(1)} C")
  }
}

fn show_camera_move() {
  var shot = Table<Duration, Camera>.new(before: :hold, after: :extend)

  // The camera waits for its cue, starts gently, settles, and stays there until the cut.
  settle_and_cut = Marks { interpolation: :step, eased: true }
  shot.add(1s, Camera { place: vec3(0.0, 2.0, 0.0), zoom: 1.0 }, Marks { eased: true })
  shot.add(4s, Camera { place: vec3(8.0, 5.0, 1.0), zoom: 3.0 }, settle_and_cut)

  // The next shot is already moving, and drifts on after its last key.
  shot.add(6s, Camera { place: vec3(11.0, 2.0, 4.0), zoom: 2.0 })
  shot.add(8s, Camera { place: vec3(13.0, 0.0, 6.0), zoom: 2.0 })

  // It can't go below the ground. A limit has to be finite, so the rest are as low as an F64 goes.
  lowest = -F64.max_value()
  shot.set_limits(floor: Camera { place: vec3(lowest, 0.0, lowest), zoom: lowest })

  for second in 0..=9 {
    view = shot.at(second * 1s, :cubic)
    place = [view.place.x, view.place.y, view.place.z].map(number => number.to_fixed(2))
    Console.print("{second}s: at {place.join(", ")}, zoom {view.zoom.to_fixed(2)}")
  }
}

fn main() {
  show_calibration()
  show_camera_move()
}
