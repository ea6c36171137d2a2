// Puts a picture of the person's own in a banner.
import browser
import codec
import widgets/toasts
import ../rules/blocks { Picture }
import ./writing

// This fills the widest banner, and keeps a photo small enough for the browser's storage.
const longest_side = 1200

pub action choose(id: Int, file: File) {
  queue if running

  address = await data_address(file) catch _ {
    return toasts.show(
      "{Files.name(file)} couldn't be read. Try a JPEG, PNG or WebP picture.",
      kind: :error,
    )
  }

  writing.change(id, it => it.picture = Picture { address })
}

fn data_address(file: File) -> Text {
  bitmap = await window.create_image_bitmap(file)
  side = max(longest_side, max(bitmap.width, bitmap.height))
  width = (bitmap.width * longest_side).ceil_div(side)
  height = (bitmap.height * longest_side).ceil_div(side)
  canvas = OffscreenCanvas(width, height)
  pen = canvas.get_context("2d") else panic("a new canvas has a 2D context")
  pen.image_smoothing_quality = :high
  pen.draw_image(bitmap, 0, 0, width, height)

  // Anything but a JPEG may have clear parts, which WebP keeps.
  format = if Files.content_type(file) == "image/jpeg" { "image/jpeg" } else { "image/webp" }
  blob = await canvas.convert_to_blob(quality: 0.82, type: format)
  "data:{blob.type};base64,{codec.base64((await blob.array_buffer()).list())}"
}
