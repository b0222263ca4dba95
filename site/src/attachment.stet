// A file in a complaint's history. A photograph opens in a viewer, since a complaint often turns on
// a signature or a crack.
import extra/zoomable { Zoomable }
import widgets/dialog

pub view Attachment(address: Url, name: Str, is_picture: Bool) {
  var is_open = false

  if is_picture {
    <button class="plain thumbnail" aria-label="Look at {name}" on.click={@is_open = true}>
      <img src={address} alt=""/>
      <small class="muted">{name}</small>
    </button>
  } else {
    <a href="{address}" target="_blank" rel="external">{name}</a>
  }
  if @is_open {
    <dialog.Dialog class="viewer" aria-label={name} on.close={@is_open = false}>
      <div class="row">
        <h2>{name}</h2><button class="end" on.click={@is_open = false}>"Close"</button>
      </div>
      <div class="picture">
        <Zoomable label={name} fills={true}><img src={address} alt={name}/></Zoomable>
      </div>
    </dialog.Dialog>
  }
}
