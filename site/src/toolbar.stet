// The tools below the land, and the custom of the district that they paint.
import icons { Icon }
import ./rules/customs { Custom, Kind }
import ./rules/districts { District }
import ./drawing
import ./rules/land { Reach }
import ./rules/purses { Percent }
import ./slider { Slider }
import ./tools { Tool }
import ./wording
import ./world

pub view Toolbar() {
  <div class="toolbar">
    <div class="row"><Tools/><Settings/></div>
    <Swatches/>
    <CustomEditor district={drawing.hand.district}/>
  </div>
}

view Tools() {
  <div class="segmented" role="group" aria-label="Tool">
    for tool in Tool.all {
      <button
        aria-pressed={drawing.hand.tool == tool}
        data-tip={tool.hint}
        data-tip-keys={tool.shortcut.upper_ascii()}
        on.click={drawing.pick_up(tool)}
      >
        <ToolIcon tool={tool}/>
        <span>{tool.label}</span>
      </button>
    }
  </div>
  <UndoButtons/>
  <label>
    "Brush"
    <Slider
      min="4"
      max="120"
      setting={drawing.hand.brush_pixels}
      on.slide={drawing.size_brush(value)}
    />
  </label>
}

view UndoButtons() {
  <div class="row undo">
    <button
      class="icon ghost"
      aria-label="Undo"
      data-tip="Undo the last stroke"
      disabled={not drawing.history.can_undo()}
      on.click={drawing.undo_stroke()}
    >
      <Icon name={icons.undo_2}/>
    </button>
    <button
      class="icon ghost"
      aria-label="Redo"
      data-tip="Redo a stroke"
      disabled={not drawing.history.can_redo()}
      on.click={drawing.redo_stroke()}
    >
      <Icon name={icons.redo_2}/>
    </button>
  </div>
}

view ToolIcon(tool: Tool) {
  match tool {
    :paint => <Icon name={icons.paintbrush}/>
    :fill => <Icon name={icons.paint_bucket}/>
    :wall => <Icon name={icons.brick_wall}/>
    :gate => <Icon name={icons.door_open}/>
    :erase => <Icon name={icons.eraser}/>
    :move => <Icon name={icons.hand}/>
    :follow => <Icon name={icons.map_pin}/>
  }
}

view Settings() {
  <label>
    <span class="reach">"Reach {world.land.reach}"</span>
    <Slider
      aria-label="Reach"
      data-tip="How many doors someone will try, in looking for a neighbor who isn't broke"
      min="1"
      max="40"
      setting={world.land.reach}
      on.slide={set_reach(value)}
    />
  </label>
  <label>
    <input
      type="checkbox"
      role="switch"
      checked={world.land.walls.are_gates_open}
      on.change={set_gates(checked)}
    />
    "Gates open"
  </label>
}

fn set_reach(reach: Reach) {
  world.change((edit land) => { land.reach = reach })
}

fn set_gates(are_open: Bool) {
  world.change((edit land) => { land.walls.are_gates_open = are_open })
}

view Swatches() {
  <div class="swatches" role="group" aria-label="District">
    for district in District.all {
      <button
        class="plain name district-{district.name}"
        aria-label={district.label}
        aria-pressed={drawing.hand.district == district}
        on.click={drawing.choose(district)}
      >
        <strong>{district.label}</strong>
        <small>{wording.name_of(world.land.custom_of(district))}</small>
      </button>
    }
  </div>
}

view CustomEditor(district: District) {
  live custom = world.land.custom_of(district)

  fn keep(chosen: Custom) {
    world.change((edit land) => land.set_custom(district, chosen))
  }

  fn set_amount(amount: Percent) { keep(Custom { ..@custom, amount }) }

  <div class="row custom district-{district.name}">
    <select aria-label="Custom" value={@custom.kind} on.change={keep(Custom.of(value))}>
      for kind in Kind.all {
        <option value={kind.name}>{kind.label}</option>
      }
    </select>
    <Slider
      aria-label="Amount"
      min="1"
      max="100"
      disabled={@custom.kind == :all_in}
      setting={@custom.amount}
      on.slide={set_amount(value)}
    />
    <p>"In " <strong>{district.label}</strong> ", {wording.rule_of(@custom)}"</p>
  </div>
}
