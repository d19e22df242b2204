@import "stet/look";

@palette { color: #6547d6 }

:root {
  --panel-radius: 0.75rem;
  --gutter: clamp(0.75rem, 2vw, 1.5rem);
  --background: light-dark(#fff, #1a1726);
  --card: light-dark(#fff, #1a1726);
  --gold: #f8b13f;
  --night: #211a3d;
  --on-night: #f4f0ff;
  --accepted: #17824f;
  --rejected: #cf3050;
  --side-effect-ink: light-dark(#8f4e00, #ffc266);
}

body { background: light-dark(#f5f3f9, #110f19) }

/* Each effect has a tone for shapes, and an ink for words. */
.effect-backfired { --tone: #f7708f; --ink: light-dark(#b3163f, #ff9db3) }
.effect-side_effect { --tone: var(--gold); --ink: var(--side-effect-ink) }
.effect-edited { --tone: #a793fa; --ink: light-dark(#5436c4, #c2b4ff) }
.effect-count_changed { --tone: #5fc6d8; --ink: light-dark(#0b6575, #8fe0ee) }
.effect-unchanged { --tone: light-dark(#cbc8d6, #9793a8); --ink: var(--muted-foreground) }

.top-bar {
  display: flex;
  flex-wrap: wrap;
  align-items: center;
  gap: 0.25rem 2rem;
  min-height: 3.5rem;
  padding: 0.4rem var(--gutter);
  color: var(--on-night);
  background: var(--night);
}

.top-bar [role="tablist"] { border: 0; box-shadow: none }
.top-bar h1 { display: flex; align-items: center; gap: 0.6rem; margin: 0; font-size: 1.15rem }
.top-bar h1 svg { width: 1.5rem; height: 1.5rem; color: var(--gold) }
.history { display: flex; margin-left: auto }

main { max-width: 100rem; margin: 0 auto; padding: var(--gutter) }

.panel {
  display: flex;
  flex-direction: column;
  gap: 0.9rem;
  min-width: 0;
  padding: clamp(0.75rem, 2vw, 1.25rem);
  background: var(--card);
  border: 1px solid var(--border);
  border-radius: var(--panel-radius);
}

.panel :is(h2, h3), .odds > p { margin: 0 }

.odds { display: flex; flex-direction: column; gap: 1rem; min-width: 0 }

.review { display: grid; gap: 1rem; align-items: start }

@media screen and (min-width: 74rem) {
  .review { grid-template-columns: minmax(0, 1fr) clamp(21rem, 28vw, 26rem) }
}

.screen-header { display: flex; flex-flow: row wrap; align-items: center; gap: 0.5rem }
.screen-header hgroup { flex: 1 1 20rem }
.screen-header h2 { font-size: 1.5rem }
.pair { display: grid; grid-template-columns: repeat(auto-fit, minmax(min(26rem, 100%), 1fr)); gap: 1rem; align-items: start }
main > .alert { margin-bottom: 1rem }

/* A question opens with the focus on Cancel, which would scroll a long one's start out of sight. */
dialog.confirm[open] { display: flex; flex-direction: column }
dialog.confirm > p { overflow-y: auto }
