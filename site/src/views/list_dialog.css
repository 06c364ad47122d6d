/* It hangs from the top, so that the field stays put while the list grows and shrinks. The :where
   lets each dialog override this. */
:where(.list-dialog) { display: flex; flex-direction: column; max-height: 90dvh; margin-top: 5dvh; }

header { flex: none; display: flex; align-items: center; justify-content: space-between; margin: 0; }
h2 { font-size: 1.5rem; }
