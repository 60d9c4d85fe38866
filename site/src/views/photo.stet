// A photo under the tracing of an end, and the controls that line it up.
import icons { Icon }
import uploads
import ../drawing/frames { Frame }
import ../rules/blank { End }
import ../state/photos { Photo }

pub view Underlay(photo: Photo, frame: Frame) {
  percent_per_mm = 50.0 / F64(frame.extent)

  <img
    file={photo.file}
    alt="Your photo of the {frame.end.label.lower_ascii()}"
    style.width="{F64(photo.width) * percent_per_mm}%"
    style.left="{50.0 + photo.right * percent_per_mm}%"
    style.top="{50.0 + photo.down * percent_per_mm}%"
    style.rotate="{photo.degrees}deg"
    on.error={photos.reject(frame.end)}
  />
}

// This covers the drawing while a photo is being lined up, so a drag moves the photo and draws
// nothing.
pub view PhotoGrip(frame: Frame) {
  var pointer: Int? = none

  fn slide(event: PointerEvent) {
    if @pointer != event.id { return }
    mm_per_pixel = 2.0 * F64(frame.extent) / event.width
    photos.adjust(frame.end, photo => {
      photo.right += event.dx * mm_per_pixel
      photo.down += event.dy * mm_per_pixel
    })
  }

  <div
    class="grip"
    on.pointerdown={@pointer = event.id}
    on.pointermove={slide(event)}
    on.pointerup={@pointer = none}
    on.pointercancel={@pointer = none}
  ></div>
}

pub view PhotoControls(end: End, photo: Photo?, extent: Int) {
  <div class="row controls">
    match photo {
      none => <uploads.FileButton
        class="small"
        accept="image/*"
        multiple={false}
        aria-label="Trace over a photo of the {end.label.lower_ascii()}"
        on.files={photos.choose(end, value.first() else return)}
      >
        <Icon name={icons.image}/>"Trace over a photo"
      </uploads.FileButton>
      some(shown) => {
        if shown.is_lined_up {
          <button class="small" on.click={photos.adjust(end, it => it.is_lined_up = false)}>
            "Line up the photo"
          </button>
        } else {
          <LiningUp end={end} photo={shown} extent={extent}/>
        }
        <button class="small ghost" on.click={photos.remove(end)}>"Remove the photo"</button>
      }
    }
  </div>
}

view LiningUp(end: End, photo: Photo, extent: Int) {
  <p>
    "Draw an oval of the size that you measured. Then drag, size and turn the photo to match it and the cross."
  </p>
  <label>
    "Across"
    <input
      type="range"
      min={-4 * extent}
      max={4 * extent}
      value={photo.right}
      on.input={photos.adjust(end, it => it.right = value)}
    />
  </label>
  <label>
    "Down"
    <input
      type="range"
      min={-4 * extent}
      max={4 * extent}
      value={photo.down}
      on.input={photos.adjust(end, it => it.down = value)}
    />
  </label>
  <label>
    "Size"
    <input
      type="range"
      min={extent}
      max={8 * extent}
      value={photo.width}
      on.input={photos.adjust(end, it => it.width = value)}
    />
  </label>
  <label>
    "Turn"
    <input
      type="range"
      min="-45"
      max="45"
      step="0.5"
      value={photo.degrees}
      on.input={photos.adjust(end, it => it.degrees = value)}
    />
  </label>
  <button class="small primary" on.click={photos.adjust(end, it => it.is_lined_up = true)}>
    "Start tracing"
  </button>
}
