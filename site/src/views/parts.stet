// Small views that several others use.
import ../rules/comparison { Effect }

pub view EffectBadge(effect: Effect) {
  <span class="effect-badge effect-{effect.name}" title={effect.meaning}>{effect.label}</span>
}
