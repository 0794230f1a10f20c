.plain-notices p { margin-bottom: .6rem; color: var(--hers); font-size: .92rem; font-weight: 600; text-align: center }
