// Runs in the page. It makes videos that have each frame's number in the picture, and reads those
// numbers back from the monitors.
const fps = 25, bits = 14, sampleRate = 8000

const sleep = ms => new Promise(done => setTimeout(done, ms))
const join = parts => parts.flatMap(part => [...part])
const letters = text => [...text].map(letter => letter.charCodeAt(0))
const words = (...numbers) => numbers.flatMap(n => [n >>> 24, n >> 16 & 255, n >> 8 & 255, n & 255])
const zeros = count => Array(count).fill(0)
const box = (name, ...parts) => join([words(8 + join(parts).length), letters(name), ...parts])
const table = (name, rows) => box(name, words(0, rows.length), join(rows.map(row => words(...row))))
const identity = words(0x10000, 0, 0, 0, 0x10000, 0, 0, 0, 0x40000000)

// One track of an MP4, whose samples are all in a single chunk.
function track({ id, kind, scale, length, size, entry, count, offset, tables }) {
  const samples = box("stbl", box("stsd", words(0, 1), entry), ...tables,
    table("stsc", [[1, count, 1]]), table("stco", [[offset]]))
  return box("trak",
    box("tkhd", words(3, 0, 0, id, 0, length / scale * fps, 0, 0, 0, 0), identity,
      words(...size.map(side => side << 16))),
    box("mdia", box("mdhd", words(0, 0, 0, scale, length, 0)),
      box("hdlr", words(0, 0), letters(kind), zeros(13)), box("minf", samples)))
}

// The number is a row of stripes along the top. Under it is noise, which is slow to decode.
function draw(pen, noise, number) {
  const { width, height } = pen.canvas
  pen.drawImage(noise, -number * 7 % 64, -number * 3 % 64, width + 64, height + 64)
  for (let bit = 0; bit < bits; bit++) {
    pen.fillStyle = number >> bit & 1 ? "white" : "black"
    pen.fillRect(width * bit / bits, 0, width / bits + 1, height / 2)
  }
}

// An H.264 file with a keyframe every 250 frames. To save time, frame 0 is held until `from`.
async function makeVideo({ width, height, bitrate, from, to, hasSound }) {
  const noise = new OffscreenCanvas(width / 4, height / 4)
  const pixels = new ImageData(noise.width, noise.height)
  pixels.data.forEach((_, i) => pixels.data[i] = i % 4 == 3 ? 255 : 96 + Math.random() * 64)
  noise.getContext("2d").putImageData(pixels, 0, 0)

  const chunks = [], keys = []
  let description
  const encoder = new VideoEncoder({
    output(chunk, { decoderConfig }) {
      description ??= new Uint8Array(decoderConfig.description)
      chunks.push(new Uint8Array(chunk.byteLength))
      chunk.copyTo(chunks.at(-1))
      if (chunk.type == "key") keys.push([chunks.length])
    },
    error: reportError,
  })
  encoder.configure({ codec: "avc1.640028", width, height, bitrate, framerate: fps })
  const pen = new OffscreenCanvas(width, height).getContext("2d")
  const numbers = [0, ...Array.from({ length: to - from }, (_, i) => from + i)]
  for (const [i, number] of numbers.entries()) {
    draw(pen, noise, number)
    const frame = new VideoFrame(pen.canvas, { timestamp: i * 1e6 / fps })
    encoder.encode(frame, { keyFrame: number % 250 == 0 })
    frame.close()
    while (encoder.encodeQueueSize > 4) await sleep(1)
  }
  await encoder.flush()
  if (chunks.length != numbers.length) throw Error("the encoder dropped frames")

  const head = box("ftyp", letters("qt  "), words(0))
  const pictureBytes = chunks.reduce((sum, chunk) => sum + chunk.length, 0)
  const count = hasSound ? to / fps * sampleRate : 0
  const sound = Int16Array.from({ length: count }, (_, i) => 3000 * Math.sin(i / 3))
  const pictureTrack = track({
    id: 1, kind: "vide", scale: fps, length: to, size: [width, height],
    count: chunks.length, offset: head.length + 8,
    entry: box("avc1", words(0, 1, 0, 0, 0, 0, width << 16 | height, 72 << 16, 72 << 16, 0),
      [0, 1], zeros(32), [0, 24, 255, 255], box("avcC", description)),
    tables: [table("stts", [[1, from], [to - from, 1]]), table("stss", keys),
      box("stsz", words(0, 0, chunks.length, ...chunks.map(chunk => chunk.length)))],
  })
  const soundTrack = track({
    id: 2, kind: "soun", scale: sampleRate, length: count, size: [0, 0],
    count, offset: head.length + 8 + pictureBytes,
    entry: box("sowt", words(0, 1, 0, 0, 1 << 16 | 16, 0, sampleRate << 16)),
    tables: [table("stts", [[count, 1]]), box("stsz", words(0, 2, count))],
  })
  const movie = box("moov",
    box("mvhd", words(0, 0, 0, fps, to, 0x10000, 1 << 24, 0, 0), identity, zeros(24), words(3)),
    pictureTrack, hasSound ? soundTrack : [])
  const start = join([head, words(8 + pictureBytes + sound.byteLength), letters("mdat")])
  return new File([new Uint8Array(start), ...chunks, sound, new Uint8Array(movie)], "pilot.mp4",
    { type: "video/mp4" })
}

const reader = new OffscreenCanvas(bits, 4).getContext("2d", { willReadFrequently: true })
reader.imageSmoothingEnabled = false

// The number in whichever picture is on top, or null if there's none yet.
function shown(side) {
  const picture = [...document.querySelectorAll(`.monitors .${side} :is(video, canvas)`)].at(-1)
  reader.clearRect(0, 0, bits, 4)
  if (picture) reader.drawImage(picture, 0, 0, bits, 4)
  const { data } = reader.getImageData(0, 0, bits, 1)
  if (data[3] == 0) return null
  return zeros(bits).reduce((number, _, bit) => number | (data[4 * bit] > 128) << bit, 0)
}

async function choose(file) {
  const input = document.querySelector(".footage-chooser input"), transfer = new DataTransfer()
  transfer.items.add(file)
  input.files = transfer.files
  input.dispatchEvent(new Event("change", { bubbles: true }))
}

// Waits until neither video is seeking, and gives the two monitors' frames.
async function atRest() {
  const isBusy = video => video.seeking || video.readyState < 2
  do await sleep(300); while ([...document.querySelectorAll("video")].some(isBusy))
  await sleep(300)
  return [shown("before"), shown("after")]
}

// Presses Play, and Stop once the right monitor is under way. It gives the frames that each monitor
// showed, and the stretches that the left video played through. The video is `slowMs` late in
// starting, and the page is too busy to do anything for `busyMs` from frame `busyAt`.
async function play({ slowMs = 0, busyAt = Infinity, busyMs = 0 }) {
  const realPlay = HTMLMediaElement.prototype.play
  HTMLVideoElement.prototype.play = function () {
    return slowMs ? sleep(slowMs).then(() => realPlay.call(this)) : realPlay.call(this)
  }

  const seen = { before: [], after: [] }, button = document.querySelector(".play")
  const deadline = performance.now() + 60_000
  button.click()
  do {
    await new Promise(requestAnimationFrame)
    for (const [side, frames] of Object.entries(seen)) {
      const frame = shown(side)
      if (frame !== frames.at(-1)) frames.push(frame)
    }

    if (seen.before.length > 1 && seen.before.at(-1) >= busyAt) {
      for (const end = performance.now() + busyMs; performance.now() < end;);
      busyAt = Infinity
    }

    if (performance.now() > deadline) throw Error("Play never got past the break")
  } while (button.textContent.includes("Stop") && seen.after.length < 20)

  const { played } = document.querySelector(".before video")
  const stretches = zeros(played.length).map((_, i) => [played.start(i) * fps, played.end(i) * fps])
  if (button.textContent.includes("Stop")) button.click()
  return { ...seen, stretches }
}
