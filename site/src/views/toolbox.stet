// The tools for tending a living mold.
import icons { Icon }
import ../state/keeper
import ../state/tools { Tool }

pub const tending_tools: List<Tool> = [:crumbs, :lamp, :knife, :filter, :brush]

pub view Toolbox() {
  <section>
    <div class="tiles" role="group" aria-label="Tools">
      for tool in tending_tools {
        <button
          class="plain tile"
          aria-pressed={tools.in_hand == tool}
          on.click={tools.pick_up(tool)}
        >
          <ToolIcon tool={tool}/>
          {tool.label}
        </button>
      }
    </div>
    <p class="hint">
      {hint(tools.in_hand)}
      if keeper.dish.ground.lamp is not none {
        " "
        <button class="link" on.click={keeper.aim_lamp(none)}>"Switch the lamp off"</button>
      }
    </p>
  </section>
}

view ToolIcon(tool: Tool) {
  match tool {
    :crumbs => <Icon name={icons.wheat}/>
    :lamp => <Icon name={icons.lamp_desk}/>
    :knife => <Icon name={icons.slice}/>
    :brush => <Icon name={icons.brush_cleaning}/>
    else => <Icon name={icons.wind}/>
  }
}

pub table hint(tool: Tool) -> Str {
  :crumbs => "Touch the dish for a pinch of crumbs, or drag to lay a line of them."
  :lamp   => "Touch the dish to aim the lamp. The mold won't eat in its light, and creeps away."
  :knife  => "Drag across veins to cut them. A severed piece lives on its own reserves."
  :filter => "Touch the mold to lift a piece onto filter paper. Dried, it keeps until you wake it."
  :brush  => "Drag to push crumbs aside. They're left under the brush, wherever you let go."
  :blob   => "Touch the dish to set the dried piece down. The damp agar will wake it."
  else    => ""
}
