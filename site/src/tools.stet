// The tools that a person can hold.
import icons
import ./brush { Brush, Level, Paint }

pub table Tool | title: Str | shortcut: Str | hint: Str {
  trace        | "Trace"    | "1"           | "Point at a branch to see what it supplies, or press it to inject dye."
  tissue       | "Tissue"   | "2"           | "Paint living tissue. Vessels grow into it when you let go."
  hunger       | "Hunger"   | "3"           | "Set the tissue's demand to the chosen level. To tone down tissue that's fed, the tree has to be grown again."
  inlet        | "Inlet"    | "4"           | "Press on or beside the tissue to let blood in there. Press an inlet to take it away."
  erase        | "Erase"    | "5"           | "Rub out tissue. If vessels have reached it, the tree has to be grown again."
  label        | "Label"    | "6"           | "Press a branch to color and name the territory that it supplies."
}

table paint_of(tool: Tool, chosen: Level) -> Paint? {
  :tissue | _ => :tissue
  :hunger | _ => :hunger(chosen)
  :erase  | _ => :eraser
  _       | _ => none
}

pub fn Tool.icon(self) -> icons.Drawing {
  match self {
    :trace => icons.syringe
    :tissue => icons.paintbrush
    :hunger => icons.flame
    :inlet => icons.circle_dot
    :erase => icons.eraser
    :label => icons.tag
  }
}

// The brush's radius, in cells. A thinner stroke would leave no room for a vessel to wind.
pub type Radius = Int where 4 <= it <= 32

pub var held = Tool.trace
pub var radius: Radius = 14
pub var level = Level.double
pub live brush = paint_of(@held, @level).map(paint => Brush { paint, radius: F32(@radius) })

pub fn pick(tool: Tool) { @held = tool }

pub fn set_radius(cells: Radius) { @radius = cells }

pub fn set_level(chosen: Level) { @level = chosen }
