// Getting a canvas ready to be painted.
import browser
import ../rules/garden { depth, width }
import ./brush { Pen }

// Gives a canvas a pixel for each of the screen's, and a pen that measures in centimeters.
pub fn fitted_pen(canvas: HTMLCanvasElement) -> Pen {
  pixels = (F64(canvas.client_width) * window.device_pixel_ratio).round().to_int_clamped(90, 2700)
  zoom = F64(pixels) / width
  rows = (depth * zoom).round().to_int_clamped(64, 1920)
  if canvas.width != pixels or canvas.height != rows {
    canvas.width = pixels
    canvas.height = rows
  }

  pen = canvas.get_context("2d") else panic("this browser has no 2D canvas")
  pen.set_transform(zoom, 0, 0, zoom, 0, 0)
  pen
}

// Wipes the last frame, and gives the pen for the next.
pub fn wiped(canvas: HTMLCanvasElement) -> Pen {
  pen = fitted_pen(canvas)
  pen.clear_rect(0, 0, width, depth)
  pen
}
