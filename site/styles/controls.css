/* The controls down the side. */

.app aside { min-width: 0; background: var(--panel); border-inline-end: 1px solid var(--border) }
.app aside section { display: grid; gap: 8px; padding: 12px 20px 14px; border-bottom: 1px solid var(--border) }
.app aside section > header { display: flex; align-items: center; justify-content: space-between; gap: 8px }
.app aside h2 { margin: 0; font-size: 0.8rem; letter-spacing: 0.08em; text-transform: uppercase; color: var(--primary-text) }

.slider { gap: 0; min-width: 0 }
.slider > span { display: flex; justify-content: space-between; gap: 8px; font-weight: normal }
.slider input { width: 100%; min-height: 24px; height: 24px; margin: 0 }
