.sheet { display: block; padding: clamp(1rem, 4vw, 2.5rem) }
.withholding { max-width: none; overflow-wrap: anywhere }
