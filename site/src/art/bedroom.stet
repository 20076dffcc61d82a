// A dog in its bed, beside the ramp that leads up to its bowl.
import ../rules/body { Diet }
import ../rules/dog { Dog }
import ./figure { Figure }
import ./pose { Pose, Shape, idle_pose }

const mattress = 5.0
const shelf_height = 24.0
const shelf_width = 26.0

pub view Bedroom(dog: Dog, shape: Shape) {
  live bed = F64(dog.care.bed)
  live bed_left = -(shape.back + @bed) / 2.0
  live ramp_left = max(@bed_left + @bed, shape.nose() - 14.0) + 8.0
  live shelf_left = @ramp_left + F64(dog.care.ramp)
  live left = min(@bed_left, -shape.back - 8.0) - 8.0
  live width = @shelf_left + shelf_width + 6.0 - @left
  live height = max(shape.height() + 10.0, 56.0)

  <svg
    class="bedroom"
    viewBox="{@left} {-@height} {@width} {@height + 6.0}"
    preserveAspectRatio="xMidYMax"
    role="img"
    aria-label="{dog.name} with a bed, a ramp and a bowl"
  >
    <rect class="floor" x="-600" y="-2" width="1200" height="20"/>
    <g class="furniture">
      <rect class="basket" x={@bed_left} y="-14" width={@bed} height="14" rx="5"/>
      <rect
        class="cushion"
        x={@bed_left}
        y={-mattress - 1.0}
        width={@bed}
        height={mattress + 1.0}
        rx="3"
      />
      <path
        class="ramp"
        transform="translate({@ramp_left} 0)"
        d="M 0 0 h {dog.care.ramp} v {-shelf_height} Z"
      />
      <rect
        class="shelf"
        x={@shelf_left}
        y={-shelf_height}
        width={shelf_width}
        height={shelf_height}
      />
      <g transform="translate({@shelf_left + shelf_width / 2.0} {-shelf_height})">
        <Bowl diet={dog.care.diet}/>
      </g>
    </g>
    <Figure
      shape={shape}
      looks={dog.looks}
      pose={Pose { ..idle_pose(dog), front: mattress, hind: mattress }}
    />
  </svg>
}

pub view Bowl(diet: Diet) {
  <g class="furniture">
    <path class="food" d="M -7 -6 q 7 {-3 - 7 * Int(diet)} 14 0 Z"/>
    <path class="bowl" d="M -10 0 l 2 -6 h 16 l 2 6 Z"/>
  </g>
}
