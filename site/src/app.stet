import icons { Icon }
import ./reader
import ./views/inputs { Inputs }
import ./views/resources { Resources }

view Page() {
  <div class="page">
    <aside aria-label="Your policy"><Inputs/></aside>
    <main>
      if reader.policies.is_empty() { <NoPolicy/> } else { <Resources/> }
    </main>
  </div>
}

view NoPolicy() {
  <div class="empty">
    <Icon name={icons.clipboard_paste}/>
    <h2>
      if reader.pasted.is_blank() {
        "Paste a policy to begin"
      } else {
        "There's no policy in that text"
      }
    </h2>
    <p>"A policy looks like " <code>"default-src 'self'; img-src *"</code> "."</p>
    <p>"To get your site's, paste all that " <code>"curl -I https://your.site"</code> " prints."</p>
  </div>
}
