// A photo for the album.
import browser
import ../body/skeleton { Skeleton }
import ../life/album { Frame, Photo }
import ../point { at }
import ../senses { cord_count }
import ./brush { Pen, faded, glow, placed }
import ./face { Face }
import ./figure { paint_figure }
import ./marks { paint_mark }
import ./strings { paint_knots, paint_strings }
import ./toys { hang_toy }

pub const photo_width = 440.0
pub const photo_height = 480.0

pub fn paint_photo(pen: Pen, photo: Photo) {
  pen.fill_style = "#232b52"
  pen.fill_rect(0, 0, photo_width, photo_height)
  pen.fill_style = "#7b4d2c"
  pen.fill_rect(0, photo_height - 50.0, photo_width, 50)
  glow(pen, at(220.0, 260.0), 280.0, "#ffd9a0", 0.35)
  left = if photo.act is :gesture(:jig) { 205.0 } else { 185.0 }
  placed(pen, at(left, photo_height - 24.0), 0.0, 0.85 / photo.age.size.sqrt(), () => {
    // A gesture that goes to and fro leaves a blur of its other pose, and a trick of all its
    // others.
    last = photo.frames.size - 1
    blurred = if photo.act is :trick(_) { last } else if photo.act.has_rhythm() { 1 } else { 0 }
    for frame in photo.frames[..blurred] { faded(pen, 0.22, () => paint_frame(pen, photo, frame)) }
    paint_frame(pen, photo, photo.frames[last])
    if photo.act is :trick(trick) {
      for i, beat in reverse trick.beats { paint_mark(pen, beat, i, photo.age.size) }
    }

    :gesture(gesture) = photo.act else return
    for goal in gesture.goals(photo.toy_place, photo.age.size) {
      if gesture == :wave and goal.place.x < photo.toy_place.x { continue }
      hang_toy(pen, gesture, goal.place + at(goal.place.x.sign() * 16.0, 0.0), 8.0, 0.0)
    }
  })
}

fn paint_frame(pen: Pen, photo: Photo, frame: Frame) {
  body = Skeleton(frame.pose, photo.age.size)
  var reels = [0.0; cord_count]
  for i, pull in frame.pulls { reels[i] = F64(pull) / 100.0 }
  rig = frame.rig else photo.rig
  paint_strings(pen, body, rig, reels, 0.0)
  paint_figure(pen, body, photo.age, Face { mood: :glad })
  paint_knots(pen, body, rig)
}
