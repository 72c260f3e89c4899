// What a stroke on the scene does.
import icons

pub table Tool | label: Str | key: Str | icon: icons.Drawing {
  cliff        | "Cliff"    | "1"      | icons.mountain
  rope         | "Rope"     | "2"      | icons.spline
  ties         | "Ties"     | "3"      | icons.tally_4
  walkway      | "Walkway"  | "4"      | icons.fence
  tug          | "Tug"      | "5"      | icons.hand
  untie        | "Untie"    | "6"      | icons.scissors
  adjust       | "Adjust"   | "7"      | icons.move_vertical
}
