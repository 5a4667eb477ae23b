.row { flex: 1; }
p { flex: 1 1 20rem; max-width: none; margin: 0; }

/* It stays in view below the bar, since the change that fails may be made far down a screen. */
@media (min-height: 30rem) {
  .unsaved { position: sticky; top: 3.75rem; z-index: 5; box-shadow: 0 2px 8px rgb(0 0 0 / 0.2); }
  :global(html:has(.unsaved)) { scroll-padding-top: 16rem; }
}
