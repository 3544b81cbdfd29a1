import keyframes { Value }
import vectors { Vec3 }

// A value of our own. Its place and its zoom are four numeric components.
pub data Camera { place: Vec3<F64>, zoom: F64 }

pub Camera is Value {
  component_count = 4

  fn blend(self, to: Camera, fraction: F64) -> Camera {
    keyframes.blend_components(self, to, fraction)
  }

  fn component(self, index: Int) -> F64 { [@place.x, @place.y, @place.z, @zoom][index] }

  fn set_component(edit self, index: Int, number: F64) {
    match index {
      0 => @place.x = number
      1 => @place.y = number
      2 => @place.z = number
      else => @zoom = number
    }
  }
}
