// A game in which one lever flips every gate in a tangle of mail chutes.
import ./board { Board }
import ./weddings { Wedding }

view Page() {
  <main><Board plan={Wedding.elopement.layout()} is_held={false}/></main>
}
