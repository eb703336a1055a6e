import ./costumes
import ./show_file

fn card_for(cue: Str) -> Text {
  entered = show_file.parse("""
    fabric white 100 100 100 100 100 100 100 100
    stage size 8 4 4 floor white backdrop white
    seat at 0 2 -8 aim 0 2 4 angle 30
    lamp key at 0 2 -2 aim 0 2 4 beam 60 range 0 50
    actor Ann at -1 0 3 wears white
    actor Bob at 1 0 3 wears white
    cue {cue}
    """)
  made = planning.plan(entered, entered.cues[0])
  of_cue(entered, sheet.page(entered, 0, made, costumes.measure(entered)), render.blend([], [], 16))
}

test "a card rings the spot, and shows both colors, the miss and the warnings" {
  card = card_for("Dusk want gold spot 0 2 4")
  expect card.contains(`<circle cx="480.0" cy="270.0"`)
  expect card.contains(`fill="#ffd700"`) and card.contains(`fill="#bcbcbc"`)

  // Gold is (86.93, -1.92, 87.13) in CIELAB, and the gray is (76.07, 0, 0).
  expect card.contains(">Miss: ΔE 87.8, out of reach<")
  expect card.contains(">Warning: Ann (white) and Bob (white) look alike: ΔE94 0.0.<")
  expect card.contains(`href="data:image/png;base64,iVBOR`)
}

test "a spot that's out of view has no ring" {
  expect not card_for("Dusk want gold spot 3.9 2 4").contains("<circle")
}

test "a name can't break the markup" {
  expect card_for("<script>&").contains("Cue 1: &lt;script&gt;&amp;")
}
