// The board, which is on the screen both in the investigation and in the replay.
import extra/term_ui as ui
import extra/tui { Frame, Run, Style }
import ./app { App }
import ./levels { level_for }
import ./styles
import ./timeline { Overlay }
import ./valley { Tool }

// The title, the timeline and its legend. `crossed_out` is the tool to show as the scrubbed one,
// which is the player's supposition until the accusation, and the truth in the replay.
pub fn show(state: App, crossed_out: Tool?, overlay: Overlay) {
  var tools = List<Run>()
  for tool in state.game.valley.rules.tools {
    is_scrubbed = crossed_out == tool
    tools.push(Run { text: "  " })
    tools.push(Run {
      text: "{if is_scrubbed { "×" } else { tool.letter }} {tool.name}",
      style: Style { color: styles.tool_color(tool), strike: is_scrubbed },
    })
  }

  ui.row(padding: (1, 0), () => {
    ui.label("Case {state.number}: {level_for(state.number).title}", style: styles.strong)
    ui.styled_text(tools, wraps: false, align: :right, width: :fill)
  })

  ui.canvas((edit frame) => timeline.draw(edit frame, state.game.valley, overlay))
  ui.canvas(height: :fixed(1), (edit frame) => draw_legend(edit frame))
}

fn draw_legend(edit frame: Frame) {
  frame.put(0, 0, "═".repeat(frame.columns), styles.faint)
  frame.put(2, 0, " ", styles.plain)
  for (symbol, style, meaning) in [
    ("○", styles.clean, "clean"),
    ("●", styles.blight, "blighted"),
    ("?", styles.plain, "unknown"),
    ("*", styles.blight, "first spots"),
    ("+", styles.lab_positive, ""),
    ("-", styles.lab_clean, "lab"),
    ("~", styles.attention, "hardy"),
  ] {
    frame.append(symbol, style)
    frame.append(if meaning.is_empty() { "" } else { " {meaning}  " }, styles.faint)
  }
}
