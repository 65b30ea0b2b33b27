// The whole picture of the post room.
import ./game
import ./hints { Hints }
import ./layout { Layout, height, slot, width }
import ./machine { Chutes, Junctions }
import ./mailboxes { MailboxFront }
import ./post { Post }

pub view Board(layout: Layout) {
  <svg class="board" viewBox="0 0 {width} {height}" role="img" aria-label="The mail chutes">
    <Room/>
    <Chutes layout={layout} is_held={game.is_held} is_express_open={game.is_express_open}/>
    <Junctions layout={layout} is_held={game.is_held}/>
    <Post layout={layout}/>
    <Hints layout={layout}/>
    <PostBox/>
    for index, stop in layout.tangle.stops key index {
      if stop is :mailbox(mailbox) {
        <MailboxFront mailbox={mailbox} at={layout.places[index]}/>
      }
    }
  </svg>
}

view Room() {
  <defs>
    <pattern id="wallpaper" width="40" height="56" patternUnits="userSpaceOnUse">
      <path class="trellis" d="M20 0L40 28L20 56L0 28Z"/>
    </pattern>
  </defs>
  <rect class="wall" width={width} height={height}/>
  <rect fill="url(#wallpaper)" width={width} height={height}/>
  <rect class="shelf" y={height - 30.0} width={width} height="30"/>
}

view PostBox() {
  <g class="post-box" transform="translate({slot.svg()})">
    <rect x="-50" y="-32" width="92" height="66" rx="12"/>
    <text class="waiting" x="-4" y="4">"{game.current.unposted_count()}"</text>
    <text x="-4" y="22">"TO POST"</text>
  </g>
}
