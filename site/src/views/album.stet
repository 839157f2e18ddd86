// The album, with a place for the first of each gesture, and then the first of each trick.
import browser
import json
import ../life/album { Photo }
import ../life/gesture { Gesture }
import ../paint/photo { paint_photo, photo_height, photo_width }
import ../state
import ../words { called }

pub view AlbumPages() {
  <section class="album" aria-labelledby="album-title">
    <h2 id="album-title">"Pip's album of firsts"</h2>
    <p class="hint">
      "An encore repeats the very tugs in the photo, whatever has happened to the strings since."
    </p>
    <ul>
      for gesture in Gesture.all {
        if state.nursery.life.album.photo_of(:gesture(gesture)) is some(photo) {
          // It's painted just once, so a photo that differs in any way needs a new key.
          <Snapshot key={json.encode(photo)} photo={photo}/>
        } else {
          <li class="blank">
            <h3>"First {gesture.name}"</h3>
            <p>"Dangle the {gesture.toy.lower_ascii()}"</p>
          </li>
        }
      }
      for photo in state.nursery.life.album.photos key photo.act {
        if photo.act is :trick(_) { <Snapshot key={json.encode(photo)} photo={photo}/> }
      }
    </ul>
    if state.nursery.life.ovation is some(tug) {
      <p class="ticket">"Opening night: a standing ovation, at tug {tug.with_commas()}"</p>
    }
  </section>
}

view Snapshot(photo: Photo) {
  live is_retired = photo.act is :trick(trick) and not state.nursery.life.is_shelved(trick)

  // Several retired tricks may have had one name.
  live which = if @is_retired { " from tug {photo.tug_number}" } else { "" }

  fn encore() {
    state.encore(photo.act)
    Window.scroll_into_view("scene")
  }

  <li class="snapshot">
    <canvas
      role="img"
      aria-label="Pip's first {photo.act.name()}"
      width={photo_width}
      height={photo_height}
      on.mount={if element.get_context("2d") is some(pen) { paint_photo(pen, photo) }}
    ></canvas>
    <h3>"First {photo.act.name()}"</h3>
    <p>
      "{photo.age.label}, tug {photo.tug_number.with_commas()}" if @is_retired { " (retired)" }
    </p>
    <button
      class="small"
      aria-label="Encore {called("the", photo.act)}{@which}"
      on.click={encore()}
    >
      "Encore"
    </button>
  </li>
}
