// Tests of the whole studio, as its users see it, against a slow model that keeps every frame.
import random
import ../src/caption { Caption }
import ../src/plain { InsetPlace, line_of, plain_blend, plain_mean, plain_place, plain_weight }
import ../studio {
  Band, Button, CaptionMode, Corner, Counts, Effect, Inset, InsetMode, InsetSize, LipSync, Setup,
  Shape, Source, Studio, Wipe,
}

// The band of a one-line caption covers every row of the first of these. In the second, it leaves
// six rows clear above it and one below.
const short = Shape { width: 7, height: 13 }
const tall = Shape { width: 7, height: 20 }

const cameras = 3

// Every pixel of every frame has its own color, as far as 16 bits allow.
fn color(shape: Shape, camera: Int, frame: Int, x: Int, y: Int) -> u16 {
  u16.wrap((((frame * cameras + camera) * shape.height + y) * shape.width + x) * 40_503)
}

data ModelCamera {
  sent: Int = 0,            // This counts the lines that were lost too.
  arrived: List<Int> = [],  // The frame number of each line that wasn't.
  whole: List<Int> = [],
  doubled: List<Int> = [],  // The frames of which a line has come twice.
  first_sample: Map<Int, Int> = Map(),  // How much sound had been recorded as each frame began.
  shown: List<Int> = [],  // The frame that each picture used, from the first that had one.
}

data Desk {
  program: Source = :black,
  preview: Source = :black,
  lined_up: List<Source> = [],  // Each choice for the preview since the transition began.
  effect: Effect? = none,
  frames: Int = 1,
  done: Int = 0,
  mode: CaptionMode = :off,
  band: Band = :see_through,
  caption: Caption,
  inset: Inset? = none,
  inset_mode: InsetMode = :off,
}

data Model {
  setup: Setup,
  cameras: List<ModelCamera>,
  desk: Desk,
  live: Desk,
  row: Size = 0,
  tape: List<i16> = [],  // All that the microphone has heard.
  delays: List<Int>,     // The first delay, and then each picture's.
}

fn Desk.press(edit self, button: Button) {
  match button {
    :program(source) => (@program, @effect) = (source, none)
    :preview(source) => @lined_up.push(source)
    :cut => (@program, @preview, @effect) = (@preview, @program, none)
    :auto(effect, frames) => if @effect is none { (@effect, @frames, @done) = (effect, frames, 0) }
    :caption(mode) => @mode = mode
    :band(band) => @band = band
    :choose_inset(inset) => @inset = inset
    :inset(mode) => @inset_mode = mode
  }

  if @effect is none {
    for source in @lined_up { @preview = source }
    @lined_up.clear()
  }
}

fn Model.begin_picture(edit self) {
  for edit camera in @cameras {
    if camera.whole.last() is some(frame) { camera.shown.push(frame) }
  }

  @desk.done += 1
  if @desk.effect is not none and @desk.done == @desk.frames { @desk.press(:cut) }
  @live = @desk
  @delays.push(@picture_delay() else @delays[@delays.size - 1])
}

// Returns the age in samples of the picture that the sound has to follow, if there is one.
fn Model.picture_delay(self) -> Int? {
  if @setup.lip_sync == :steady { return none }
  camera = try @cameras_seen().first()
  shown = @cameras[camera].shown
  frame = try shown.last()
  if shown.count(each => each == frame) > 1 { return none }
  min(@tape.size - try @cameras[camera].first_sample.get(frame), 3 * @setup.samples_per_frame)
}

fn Model.sound(edit self, microphone: [i16]) -> List<i16> {
  (from_delay, to_delay) = (@delays[@delays.size - 2], @delays[@delays.size - 1])
  fade = @setup.samples_per_frame / 8
  microphone.map(sample => {
    now = @tape.size
    @tape.push(sample)
    (from, to) = (Int(@tape.get(now - from_delay) else 0), Int(@tape.get(now - to_delay) else 0))
    i16(to + (from - to) * max(fade - now % @setup.samples_per_frame, 0) / (fade + 1))
  })
}

fn Model.source_pixel(self, source: Source, x: Int, y: Int) -> u16 {
  :camera(camera) = source else return 0
  color(@setup.shape, camera, @cameras[camera].shown.last() else return 0, x, y)
}

fn Model.inset_place(self, x: Int, y: Int, is_on: Bool) -> InsetPlace {
  if is_on { plain_place(@live.inset, @setup.shape, x, y) } else { :outside }
}

fn Model.with_inset(self, pixel: u16, x: Int, is_on: Bool) -> u16 {
  inset = @live.inset else return pixel
  match @inset_place(x, @row, is_on) {
    :outside => pixel
    :border => 0xffff
    :inside(block) => plain_mean(block.map(at => @source_pixel(inset.source, at.0, at.1)))
  }
}

fn Model.weight(self, x: Int, y: Int) -> Int {
  plain_weight(@live.effect else return 0, @live.done, @live.frames, @setup.shape, x, y)
}

// The model's captions all have one line.
fn Model.is_in_band(self, y: Int) -> Bool {
  bottom = @setup.shape.height - @setup.shape.height / 16
  bottom - 13 <= y < bottom
}

fn Model.keyed(self, pixel: u16, x: Size, is_on: Bool) -> u16 {
  if not is_on or not @is_in_band(@row) { return pixel }
  if @live.caption.letter_hides(x, @row) { return 0xffff }
  if @live.band == :solid { 0x0008 } else { plain_blend(pixel, 0x0008, 16) }
}

fn Model.program_line(self) -> List<u8> {
  line_of(List.filled_by(@setup.shape.width, x => {
    (from, to) = (@source_pixel(@live.program, x, @row), @source_pixel(@live.preview, x, @row))
    mixed = plain_blend(from, to, @weight(x, @row))
    @keyed(@with_inset(mixed, x, @live.inset_mode == :on_air), x, @live.mode == :on_air)
  }))
}

fn Model.preview_line(self) -> List<u8> {
  line_of(List.filled_by(@setup.shape.width, x => {
    behind = @source_pixel(@live.preview, x, @row)
    @keyed(@with_inset(behind, x, @live.inset_mode != :off), x, @live.mode != :off)
  }))
}

// Returns whichever of the outgoing source, the incoming source and the inset are cameras that have
// a frame and can be seen in that role, in that order.
fn Model.cameras_seen(self) -> List<Size> {
  var seen = [Source.black; 3]
  for y in 0..@setup.shape.height {
    if @live.mode == :on_air and @live.band == :solid and @is_in_band(y) { continue }
    for x in 0..@setup.shape.width {
      if @live.mode == :on_air and @live.caption.letter_hides(x, y) { continue }
      match @inset_place(x, y, @live.inset_mode == :on_air) {
        :outside => {
          if @weight(x, y) < 32 { seen[0] = @live.program }
          if @weight(x, y) > 0 { seen[1] = @live.preview }
        }
        :border => {}
        :inside(_) => if @live.inset is some(inset) { seen[2] = inset.source }
      }
    }
  }

  seen.filter_map(source => {
    if source is :camera(camera) and not @cameras[camera].shown.is_empty() { camera } else { none }
  })
}

// A frame is dropped if it wasn't shown and no longer can be.
fn ModelCamera.counts(self) -> Counts {
  (begun, shown) = (Set.of(@arrived), Set.of(@shown))
  pending = [@whole.last(), @arrived.last()]
  Counts {
    begun: begun.size,
    shown: shown.size,
    dropped: begun.count(frame => not shown.has(frame) and not pending.has(frame)),
    repeated: @shown.size - shown.size,
  }
}

// A line that's lost has no copies.
fn send_line(edit mixer: Studio, edit camera: ModelCamera, index: Size, copies: Size, sample: Int) {
  shape = mixer.setup.shape
  (frame, row) = (camera.sent / shape.height, camera.sent % shape.height)
  camera.sent += 1
  if copies == 0 { return }
  line = line_of(List.filled_by(shape.width, x => color(shape, index, frame, x, row)))
  mixer.receive_line(index, frame, row, line)
  camera.arrived.push(frame)
  if row == 0 { camera.first_sample[frame] = sample }
  if camera.arrived.count(each => each == frame) == shape.height and not camera.doubled.has(frame) {
    camera.whole.push(frame)
  }

  for _ in 1..copies {
    expect mixer.receive_line(index, frame, row, line) fails :line_sent_twice
    camera.doubled.push(frame)
  }
}

fn any_source(edit rng: random.Rng) -> Source {
  pick = rng.below(cameras + 1)
  if pick < cameras { :camera(pick) } else { :black }
}

fn any_inset_button(edit rng: random.Rng) -> Button {
  if rng.below(2) == 0 { return :inset(InsetMode.all[rng.below(3)]) }
  (corner, size) = (Corner.all[rng.below(4)], InsetSize.all[rng.below(3)])
  :choose_inset(Inset { source: any_source(edit rng), corner, size })
}

fn any_button(edit rng: random.Rng) -> Button {
  source = any_source(edit rng)
  match rng.below(8) {
    0 => :program(source)
    1 | 2 => :preview(source)
    3 => :cut
    4 => :auto(:dissolve, 1 + rng.below(40))
    5 | 6 => :auto(:wipe(Wipe.all[rng.below(Wipe.all.size)]), 1 + rng.below(12))
    else => :caption(CaptionMode.all[rng.below(3)])
  }
}

test "random events give the model's answers where the band covers the whole picture" (seed: u32) {
  compare_with_model(seed, short)
}

test "random events give the model's answers where the band leaves some of the picture clear" (
  seed: u32,
) {
  compare_with_model(seed, tall)
}

// Cameras, losses and buttons in any order give the model's pictures, sound, lamps and counts.
fn compare_with_model(seed: u32, shape: Shape) {
  var rng = random.new(Int(seed))
  samples = if rng.below(8) == 0 { 0 } else { rng.below(120) }
  lip_sync: LipSync = if rng.below(4) == 0 { :steady } else { :tracking }
  setup = Setup { shape, cameras, samples_per_frame: samples, lip_sync }
  var mixer = Studio.new(setup)
  var model = Model {
    setup,
    cameras: List.filled(cameras, ModelCamera {}),
    desk: Desk { caption: Caption.new(shape) },
    live: Desk { caption: Caption.new(shape) },
    delays: [samples * 3 / 2],
  }

  var program = List.filled(2 * shape.width, u8(0)), preview = copy program
  for line in 0..30 * shape.height {
    // Camera 0 runs at half speed on average, and camera 2 at one and a half.
    for index, edit camera in model.cameras {
      for _ in 0..rng.below(index + 2) {
        copies = if rng.below(80) == 0 { 0 } else if rng.below(160) == 0 { 2 } else { 1 }
        send_line(edit mixer, edit camera, index, copies, model.tape.size)
      }
    }

    if rng.below(10) == 0 {
      button = any_button(edit rng)
      mixer.press(button)
      model.desk.press(button)
    }

    if rng.below(15) == 0 {
      button = any_inset_button(edit rng)
      mixer.press(button)
      model.desk.press(button)
    }

    if rng.below(40) == 0 {
      button = Button.band(Band.all[rng.below(2)])
      mixer.press(button)
      model.desk.press(button)
    }

    if line == 0 or rng.below(40) == 0 {
      text = "{Char(u8(32 + rng.below(95)))}"
      mixer.load_caption([text])
      model.desk.caption.load([text])
    }

    if model.row == 0 { model.begin_picture() }
    due = (line + 1) * samples / shape.height - model.tape.size
    microphone = List.filled_by(due, _ => i16.wrap(rng.below(0x10000)))
    var sound = List.filled(due, i16(0))
    mixer.scan_line(microphone, edit program, edit preview, edit sound)
    expect program == model.program_line() and preview == model.preview_line()
    expect sound == model.sound(microphone) and mixer.sound_delay() == model.delays.last()
    if model.row % 6 == 0 {
      seen = model.cameras_seen()
      for index, camera in model.cameras {
        expect mixer.is_lamp_lit(index) == seen.has(index)
        expect mixer.counts(index) == camera.counts()
      }
    }

    model.row = (model.row + 1) % shape.height
  }
}

// Returns each picture of a transition between two flat colors, with its lamps.
fn transition_between(
  shape: Shape,
  colors: [u16; 2],
  effect: Effect,
  text: Str,
  band: Band,
  inset: Inset?,
) -> List<(List<u8>, [Bool; 2])> {
  var mixer = Studio.new(Setup { shape, cameras: 2, samples_per_frame: 0 })
  for camera, fill in colors {
    for row in 0..shape.height { mixer.receive_line(camera, 0, row, line_of([fill; 7])) }
  }

  mixer.load_caption([text])
  if inset is some(chosen) { mixer.press(:choose_inset(chosen)) }
  for button in [
    Button.program(:camera(0)),
    :preview(:camera(1)),
    :caption(:on_air),
    :band(band),
    :inset(:on_air),
    :auto(effect, 40),
  ] {
    mixer.press(button)
  }

  var program = List.filled(2 * shape.width, u8(0)), preview = copy program, sound = List<i16>()
  List.filled_by(41, _ => {
    var picture = List<u8>()
    for _ in 0..shape.height {
      mixer.scan_line([], edit program, edit preview, edit sound)
      picture.extend(program)
    }

    (picture, [mixer.is_lamp_lit(0), mixer.is_lamp_lit(1)])
  })
}

// This knows nothing of weights or wipes. It shines a light into each camera, and watches the
// program.
test "a lamp is lit exactly when what's in front of its camera changes the program" {
  effect = each(Wipe.all.map(wipe => Effect.wipe(wipe)) + [Effect.dissolve])
  (shape, band, text) = each(
    [" ", "I", "#", "B", "p"].map(text => (short, Band.see_through, text))
      + [13, 14, 16, 20].map(height => (Shape { width: 7, height }, Band.solid, "B"[..]))
  )

  inset: Inset? = each(
    none,
    Inset { source: :black, corner: :top_left, size: :half },
    Inset { source: :camera(0), corner: :bottom_right, size: :half },
    Inset { source: :camera(1), corner: :bottom_left, size: :quarter },
  )

  dark = transition_between(shape, [0, 0], effect, text, band, inset)
  for camera, colors in [[u16(0xffff), 0], [u16(0), 0xffff]] {
    for frame, (picture, lamps) in transition_between(shape, colors, effect, text, band, inset) {
      expect lamps[camera] == (picture != dark[frame].0)
    }
  }
}
