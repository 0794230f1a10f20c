// The bar of tokens. A narrow screen has the cards below the scene, so these show the crossing
// above it.
import ../rules/habits { Kind }
import ../session
import ./kind_icon { KindIcon }

pub view Tokens() {
  <div class="tokens" aria-hidden="true">
    <span>"Yours"</span>
    <span>"Hers"</span>
    for place, kind in Kind.all key kind {
      <div class="token" class.hers={session.game.custody.is_hers(kind)} style.--place="{place}">
        <KindIcon kind={kind}/>
      </div>
    }
  </div>
}
