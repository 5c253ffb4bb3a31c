/* A long routine scrolls by itself, so that the question and its buttons stay in sight. */
ol { max-height: 35dvh; margin: 0; padding-inline-start: 2.5rem; overflow-y: auto }
