// The mutters that have been said, and a star for each that's left.
import icons { Icon }
import ../play

pub view Tally() {
  live left = play.game.mutters_left()

  <div class="tally">
    for turn, mutter in play.game.mutters key turn {
      <span class="said" role="img" aria-label={mutter.sentence()}>{mutter.arrow()}</span>
    }
    for star in 0..@left {
      <span class="unsaid"><Icon name={icons.star} fill="currentColor"/></span>
    }
    <span class="count">"{@left.with_noun("mutter", "mutters")} left"</span>
  </div>
}
