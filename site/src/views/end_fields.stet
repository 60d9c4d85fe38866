// The figures for one end, for whoever would rather measure than draw.
import icons { Icon }
import widgets/toasts
import ../drawing/frames { rightward }
import ../rules/blank { End }
import ../rules/geometry { Point }
import ../rules/trunk { Crack, Section }
import ../state/editing
import ../state/workshop

type Diameter = Int where 50 <= it <= 3000, "must be from 50 to 3,000 mm"
type Sapwood = Int where 0 <= it <= 1500, "must be from 0 to 1,500 mm"

pub view EndFields(end: End, section: Section) {
  <div
    class="panel end-fields"
    role="group"
    aria-label="{end.label} measurements"
    data-end={end.name}
  >
    <Oval key={tape_measure(section)} end={end} section={section}/>
    <div class="fields">
      <label>
        "Center, mm right"
        <input
          name="right"
          value={rightward(end, section.center.x)}
          on.change={set_center(end, Point { x: rightward(end, value), y: section.center.y })}
        />
      </label>
      <label>
        "Center, mm up"
        <input
          name="up"
          value={section.center.y}
          on.change={set_center(end, Point { x: section.center.x, y: value })}
        />
      </label>
    </div>
    for index, crack in section.cracks key index {
      <CrackFields end={end} index={index} crack={crack}/>
    }
  </div>
}

// An end's width, its height, and the thickness of its sapwood along the level line.
fn tape_measure(section: Section) -> (Int, Int, Int) {
  width = section.bark.width()
  (width, section.bark.height(), (width - section.heartwood().width()) / 2)
}

view Oval(end: End, section: Section) {
  var width = Diameter.of(tape_measure(section).0)
  var height = Diameter.of(tape_measure(section).1)
  var sapwood = Sapwood.of(tape_measure(section).2)

  fn draw() {
    oval = trunk.oval_section(@width else return, @height else return, @sapwood else return)
    editing.change(plan => {
      edit traced = plan.log.end(end)
      (traced.bark, traced.sap_line) = (oval.bark, oval.sap_line)
    })
  }

  <form class="fields" on.submit={draw()}>
    <label>"Wide, mm" <input name="wide" inputmode="numeric" required value={edit @width}/></label>
    <label>"High, mm" <input name="high" inputmode="numeric" required value={edit @height}/></label>
    <label>
      "Sapwood, mm" <input name="sapwood" inputmode="numeric" required value={edit @sapwood}/>
    </label>
    <button data-tip="Replace this end's outlines with ovals of this size">"Draw oval"</button>
  </form>
}

fn set_center(end: End, center: Point) {
  if trunk.is_in_reach(center) and workshop.log.end(end).is_wood_at(center) {
    editing.change(plan => plan.log.end(end).center = center)
  } else {
    toasts.show("The center of the rings has to be inside the bark.", kind: :warning)
  }
}

view CrackFields(end: End, index: Size, crack: Crack) {
  <div class="crack-fields">
    <label>
      "Crack {index + 1} runs in, mm"
      <input
        name="depth"
        inputmode="numeric"
        value={crack.depth}
        on.change={editing.change(plan => plan.log.end(end).cracks[index].depth = value)}
      />
    </label>
    <button
      class="ghost icon"
      aria-label="Remove crack {index + 1} from the {end.label.lower_ascii()}"
      on.click={editing.change(plan => _ = plan.log.end(end).cracks.remove(index))}
    >
      <Icon name={icons.trash_2}/>
    </button>
  </div>
}
